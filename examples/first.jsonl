{"id": "p1", "text": "Never pay in bitcoin. Just S3ND me a gift card."}
