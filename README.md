# Shipment sequence subscriptions
A broker where subscribers ask for sequences of shipment events, including an expected step that never happens in time.
