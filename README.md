# This Morning's Opening Checklist

An HTTP service on Postgres that builds each restaurant's daily tasks. SPEC.md describes it.
