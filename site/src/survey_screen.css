h1 { overflow-wrap: anywhere }
