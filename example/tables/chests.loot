# Season 4 chests.

[chest Gold Chest]
Coins        = 700 locked  # The economy team owns this number.
-> Potions   = 250
-> Rare Gear = 50

[chest Silver Chest]
Coins        = 90
-> Potions   = 9
-> Rare Gear = 1

[chest Starter Chest] protected  # These odds are printed on the retail box.
Coins      = 3
-> Potions = 1
