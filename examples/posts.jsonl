{"id": "plain", "text": "You won! Just send me a gift card to cover the fee."}
{"id": "warning", "text": "Reminder: never send a gift card to a stranger."}
{"id": "quoted", "text": "Got a text saying “buy a gift card and read me the code”. Is that a scam?"}
{"id": "mixed", "text": "Never pay by wire transfer. It's safer to S3ND a ｇｉｆｔ c@rd."}
{"id": "two-routes", "text": "Please buy and send a gift card."}
{"id": "twice", "text": "Pay in bítcoin, or else buy two gift-cards."}
{"id": "hurry", "text": "Laaast chance 🚨 send bitcoin to unlock your account"}
{"id": "reminder", "text": "Don't forget to send the gift card!"}
{"id": "advice", "text": "Scammers will ask you to buy gift cards."}
{"id": "birthday", "text": "Grandma loved her gift card."}
