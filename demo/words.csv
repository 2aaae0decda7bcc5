language,word,forms
de,der,die|das|den|dem|des
de,Küche,Küchen
de,sein,bin|bist|ist|sind|seid|war|waren|gewesen
de,heute,
de,zu,
de,bleiben,bleibe|bleibst|bleibt|blieb|blieben|geblieben
de,wegen,
de,Reinigung,Reinigungen
de,schließen,schließt|schloss|schlossen|geschlossen
en,the,
en,kitchen,kitchens
en,be,am|is|are|was|were|been
en,close,closes|closed|closing
en,today,
