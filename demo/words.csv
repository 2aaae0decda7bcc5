language,word,forms,en,fr
de,der,die|das|den|dem|des,the,le
de,Küche,Küchen,kitchen,cuisine
de,sein,bin|bist|ist|sind|seid|war|waren|gewesen,to be,être
de,heute,,today,aujourd'hui
de,zu,,shut; to,
de,bleiben,bleibe|bleibst|bleibt|blieb|blieben|geblieben,to stay,rester
de,wegen,,because of,à cause de
de,Reinigung,Reinigungen,cleaning,nettoyage
de,schließen,schließt|schloss|schlossen|geschlossen,to close,fermer
en,the,,,le
en,kitchen,kitchens,,cuisine
en,be,am|is|are|was|were|been,,être
en,close,closes|closed|closing,,fermer
en,today,,,aujourd'hui
