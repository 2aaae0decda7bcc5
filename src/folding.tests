expect fold("de", "  Die KÜCHE\n\tist ") == "die küche ist"
expect fold("de", "Ku\u{308}\u{ad}che") == "küche"
expect fold("de", "Maße") != fold("de", "Masse")
expect fold("fr", "L\u{2019}eau") == "l'eau"
expect fold("tr", "IŞIK İyi") == "ışık iyi"
expect fold("en", "IT") == "it"
expect fold("en", "fire\u{200b}drill") == "fire drill"
