standing history, version 1
{"rules":["has guests","room exists"]}
{"edit_count":3,"highest_number":4,"is_strict":false,"violation_count":3}
{"number":1,"breach":{"rule":"room exists","records":[{"collection":"bookings","id":"choir"}]},"introduced_by":null}
{"number":2,"breach":{"rule":"has guests","records":[{"collection":"bookings","id":"drama"}]},"introduced_by":null}
{"number":3,"breach":{"rule":"room exists","records":[{"collection":"bookings","id":"yoga"}]},"introduced_by":{"number":1,"label":"book yoga"}}
