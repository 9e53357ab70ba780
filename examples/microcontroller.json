{"part": "STM32G071 LQFP48", "quotes": [
  {"supplier": "Mouser cut tape", "shipping": 7.99, "stock": 2200, "seller": "Mouser",
   "breaks": [{"quantity": 1, "price": 4.12}, {"quantity": 10, "price": 3.12},
              {"quantity": 25, "price": 2.87}, {"quantity": 100, "price": 2.59},
              {"quantity": 250, "price": 2.46}, {"quantity": 500, "price": 2.38}]},
  {"supplier": "Mouser reel", "shipping": 7.99, "pack": 2400, "stock": 7200, "seller": "Mouser",
   "breaks": [{"quantity": 2400, "price": 2.05}]},
  {"supplier": "Arrow", "shipping": 20, "pack": 250, "stock": 3000,
   "breaks": [{"quantity": 250, "price": 2.31}, {"quantity": 1500, "price": 2.19}]},
  {"supplier": "LCSC", "shipping": 24, "stock": 640,
   "breaks": [{"quantity": 1, "price": 2.61}, {"quantity": 10, "price": 2.22},
              {"quantity": 30, "price": 1.98}, {"quantity": 100, "price": 1.74}]}
]}
