# Reward Odds Retuner

Edits the whole-number weights in nested reward tables to reach the odds that you ask for, and
refreshes the percentages that players read.
