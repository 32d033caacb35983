.asks p { overflow-wrap: anywhere }
