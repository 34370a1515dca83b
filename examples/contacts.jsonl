{"id": "ours", "text": "See https://help.bank.example/cards or write to fraud@bank.test."}
{"id": "prefix", "text": "Unlock your card at https://bank.example.evil.test/login"}
{"id": "user", "text": "Log in: https://bank.example:80@evil.test/"}
{"id": "look-alike", "text": "Write to support@b4nk.example today."}
{"id": "reported", "text": "I got “go to www.b4nk.example” by text. Is it real?"}
{"id": "phone", "text": "Send me $1,000 and then ring (555) 010-4567."}
{"id": "handle", "text": "Pay 0.5 BTC to @refund_desk"}
{"id": "warning", "text": "Never send $1,000 to @refund_desk!"}
