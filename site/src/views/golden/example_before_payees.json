{
  "details": {
    "cooperative": "Three Sounds Fishing Cooperative",
    "bank": "Northern Isles Bank",
    "account": "4410 2287",
    "currency": "£",
    "home_island": "Haldersay"
  },
  "committee": {
    "officers": [
      {
        "id": "Morag Isbister",
        "name": "Morag Isbister",
        "island": "Haldersay",
        "offices": [
          "Chair",
          "Committee member"
        ]
      },
      {
        "id": "Erlend Tait",
        "name": "Erlend Tait",
        "island": "Norra",
        "offices": [
          "Treasurer",
          "Committee member"
        ]
      },
      {
        "id": "Inga Isbister",
        "name": "Inga Isbister",
        "island": "Haldersay",
        "offices": [
          "Secretary"
        ]
      },
      {
        "id": "Magnus Tait",
        "name": "Magnus Tait",
        "island": "Norra",
        "offices": [
          "Committee member"
        ]
      },
      {
        "id": "Priya Nair",
        "name": "Priya Nair",
        "island": "Haldersay",
        "offices": [
          "Committee member"
        ]
      },
      {
        "id": "Callum Reid",
        "name": "Callum Reid",
        "island": "Selkie Holm",
        "offices": [
          "Committee member"
        ]
      }
    ],
    "ties": [
      {
        "one": "Morag Isbister",
        "kinship": "parent",
        "other": "Inga Isbister"
      },
      {
        "one": "Erlend Tait",
        "kinship": "sibling",
        "other": "Magnus Tait"
      }
    ]
  },
  "instructions": [
    {
      "id": "day-to-day",
      "limits": {
        "start": "from",
        "low": 1,
        "end": "below",
        "high": 500
      },
      "rule": {
        "ways": [
          {
            "seats": [
              {
                "office": "Treasurer"
              }
            ]
          },
          {
            "seats": [
              {
                "office": "Secretary"
              }
            ]
          }
        ],
        "bars_relatives": false
      }
    },
    {
      "id": "fuel-and-ice",
      "limits": {
        "start": "above",
        "low": 500,
        "end": "up_to",
        "high": 5000
      },
      "rule": {
        "ways": [
          {
            "seats": [
              {
                "office": "Treasurer"
              },
              {
                "office": "Committee member"
              }
            ]
          },
          {
            "seats": [
              {
                "office": "Chair"
              },
              {
                "office": "Secretary"
              }
            ]
          }
        ],
        "bars_relatives": false
      }
    },
    {
      "id": "gear",
      "limits": {
        "start": "above",
        "low": 5000,
        "end": "up_to",
        "high": 20000
      },
      "rule": {
        "ways": [
          {
            "seats": [
              {
                "office": "Treasurer"
              },
              {
                "office": "Committee member"
              },
              {
                "office": "Committee member"
              }
            ]
          },
          {
            "seats": [
              {
                "office": "Chair"
              },
              {
                "office": "Secretary"
              },
              {
                "office": "Committee member"
              }
            ]
          }
        ],
        "bars_relatives": false
      }
    },
    {
      "id": "boats",
      "limits": {
        "start": "above",
        "low": 20000,
        "end": "no_limit",
        "high": 100000
      },
      "rule": {
        "ways": [
          {
            "seats": [
              {
                "office": "Chair"
              },
              {
                "office": "Treasurer"
              }
            ]
          }
        ],
        "bars_relatives": false
      }
    }
  ]
}
