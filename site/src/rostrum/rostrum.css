.rostrum { position: relative; }
