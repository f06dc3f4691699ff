[
  {"id": "white crib", "kind": "crib", "maker": "Nidovia",
   "model": "CR-100", "serial": "004612", "date_code": "21??", "kits": ["K-12"]},
  {"id": "oak crib", "kind": "crib", "maker": "Nidovia",
   "model": "CR-1[01]0", "serial": "00[47]?31", "date_code": "2110"},
  {"id": "gray crib", "kind": "crib", "maker": "Nidovia",
   "model": "CR-110", "serial": "0047??", "date_code": "2220", "kits": ["K-12"]},
  {"id": "red stroller", "kind": "stroller", "maker": "Wrenwalk", "date_code": "?C1"},
  {"id": "blue carrier", "kind": "carrier", "serial": "*20"}
]
