{
  "max_hops": 5,
  "stations": [
    {"name": "Antofagasta", "allowance": 2},
    {"name": "Valparaíso", "allowance": 2},
    {"name": "Santiago", "allowance": 3},
    {"name": "Concepción", "allowance": 2},
    {"name": "Punta Arenas", "allowance": 1}
  ],
  "routers": ["La Serena", "Puerto Montt"],
  "links": [
    {"name": "atacama", "from": "Antofagasta", "to": "La Serena"},
    {"name": "costa", "from": "La Serena", "to": "Valparaíso"},
    {"name": "ruta-5", "from": "La Serena", "to": "Santiago"},
    {"name": "ruta-68", "from": "Valparaíso", "to": "Santiago"},
    {"name": "maule", "from": "Santiago", "to": "Concepción"},
    {"name": "submarino", "from": "Valparaíso", "to": "Concepción"},
    {"name": "lagos", "from": "Concepción", "to": "Puerto Montt"},
    {"name": "austral", "from": "Puerto Montt", "to": "Punta Arenas"}
  ]
}
