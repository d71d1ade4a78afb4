.alert, .muted { overflow-wrap: anywhere; }
