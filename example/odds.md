# What's in the chests?

## Gold Chest

Your best shot at this season's Dragon Egg.

<!-- odds: Gold Chest -->
Each Gold Chest holds one of these: Coins (70%), Health Potion (15%), Mana Potion (10%), Flame Sword (3%), Frost Shield (1.5%), Dragon Egg (0.5%).
<!-- /odds -->

## Silver Chest

<!-- odds: Silver Chest -->
Each Silver Chest holds one of these: Coins (90%), Health Potion (5.4%), Mana Potion (3.6%), Flame Sword (0.6%), Frost Shield (0.3%), Dragon Egg (0.1%).
<!-- /odds -->

## Starter Chest

<!-- odds: Starter Chest -->
Each Starter Chest holds one of these: Coins (75%), Health Potion (15%), Mana Potion (10%).
<!-- /odds -->
