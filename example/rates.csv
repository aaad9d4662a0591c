currency,planned,actual
EUR,1.08,1.16
JPY,0.0069,0.0062
BRL,0.19,0.172
