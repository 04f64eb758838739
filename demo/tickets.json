[
  {
    "id": "A-101",
    "polygon": [[0, 0], [40, 0], [40, 20], [25, 20], [25, 5], [15, 5], [15, 20], [0, 20]],
    "starts": "2027-01-04T08:00:00Z",
    "expires": "2027-01-25T08:00:00Z",
    "notified": ["gas", "water"],
    "responses": [
      {"utility": "gas", "received": "2027-01-02T10:15:00Z"},
      {"utility": "water", "received": "2027-01-03T14:40:00Z"}
    ]
  },
  {
    "id": "A-102",
    "polygon": [[40, 0], [70, 0], [70, 20], [40, 20]],
    "starts": "2027-01-05T08:00:00Z",
    "expires": "2027-01-26T08:00:00Z",
    "notified": ["gas", "water"],
    "responses": [
      {"utility": "water", "received": "2027-01-04T09:00:00Z"},
      {"utility": "gas", "received": "2027-01-07T11:30:00Z"}
    ]
  },
  {
    "id": "A-103",
    "polygon": [[50, 20.001], [70, 20.001], [70, 50], [50, 50]],
    "starts": "2026-12-10T08:00:00Z",
    "expires": "2026-12-31T08:00:00Z",
    "notified": ["power"],
    "responses": [{"utility": "power", "received": "2026-12-09T16:00:00Z"}]
  }
]
