# odds
Draws actions or short ranked lists with exploration floors, records their exact chances, and uses
those records to estimate how a different policy would have done.
