# Tables that several chests draw from.

[table Potions]
Health Potion = 3
Mana Potion   = 2

[table Rare Gear]
Flame Sword  = 60
Frost Shield = 30
Dragon Egg   = 10  # The season's headline prize.
