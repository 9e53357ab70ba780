{
  "part": "3.3 V regulator, SOT-223",
  "quotes": [
    {
      "supplier": "Bench Bits",
      "stock": 400,
      "shipping": 1.50,
      "breaks": [
        { "quantity": 1, "price": 0.95 },
        { "quantity": 10, "price": 0.62 }
      ]
    },
    {
      "supplier": "Northline",
      "stock": 20000,
      "shipping": 7.99,
      "breaks": [
        { "quantity": 1, "price": 0.68 },
        { "quantity": 25, "price": 0.48 },
        { "quantity": 100, "price": 0.27 },
        { "quantity": 1000, "price": 0.1985 }
      ]
    },
    {
      "supplier": "Harbor Parts",
      "minimum": 200,
      "pack": 50,
      "stock": 8000,
      "shipping": 24.00,
      "breaks": [
        { "quantity": 200, "price": 0.26 },
        { "quantity": 1000, "price": 0.135 }
      ]
    },
    {
      "supplier": "Reel Direct",
      "pack": 2500,
      "stock": 60000,
      "shipping": 45.00,
      "breaks": [
        { "quantity": 2500, "price": 0.1025 },
        { "quantity": 25000, "price": 0.0614 }
      ]
    }
  ]
}
