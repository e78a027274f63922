// What was taken off a day while it ran.
