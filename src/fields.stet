// What the requests and replies of several routes have in common.
import json { Json }
import sql { Row }
import unicode

pub type Name = Text
  where not unicode.trim(it).is_empty() and it.char_count() <= 200, "must have 1 to 200 characters"

pub data Added is Json, Row { id: Int }
