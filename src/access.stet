// Who is calling, and which rows they may reach. These files are parts of one module, so that no
// other can make a caller or reach a whole table.
part access/sign_in, access/callers, access/rows, stays

import error
import json { Json }
import keys
import sql { Row }
import time { Date }
import server/auth
import server/db { Tx }
import server/http { SignedIn, Staff }
import server/row_ids
import server/tables
import server/verbs
import ./days
