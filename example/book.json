{
  "kinds": [
    {"name": "crib", "max_age_years": 10},
    {"name": "stroller", "max_age_years": 8},
    {"name": "carrier"}
  ],
  "makers": [
    {
      "name": "Nidovia",
      "since": 2005,
      "date_codes": [{"pattern": "<YY><WW>"}],
      "notices": [
        {
          "id": "21-104",
          "hazard": "the slats can come loose",
          "lots": [{"models": ["CR-100", "CR-110"], "serials": [{"from": "004500", "to": "004999"}]}],
          "kits": ["K-12"]
        },
        {
          "id": "23-017",
          "hazard": "the mattress support can drop",
          "lots": [{"models": ["CR-110"], "made": "2022-03 to 2022-08"}],
          "kits": ["K-31"]
        }
      ]
    },
    {
      "name": "Wrenwalk",
      "since": 2008,
      "date_codes": [{"pattern": "?<M:ABCDEFGHJKLM><Y>"}],
      "notices": [
        {
          "id": "24-230",
          "hazard": "the waist buckle can open",
          "lots": [{"kind": "carrier", "serials": [{"from": "W0150", "to": "W0420"}]}]
        }
      ]
    }
  ]
}
