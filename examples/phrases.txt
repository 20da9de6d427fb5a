# What passengers read, in four languages.

language de
  title  = {train} in {station}, Gleis {platform}
  to     = Nach {stations}
  1st    = 1. Klasse
  2nd    = 2. Klasse
  bike   = Velos
  board  = {offer}: {sectors:Sektor|Sektoren} {sectors} (Wagen {coaches})
  none   = {offer}: kein passender Wagen
  beyond = Wagen {coach}: {doors:Tür|Türen} {doors} (von vorne) {doors:hält|halten} ausserhalb des Perrons.
  closed = Wagen {coaches}: Bitte nicht einsteigen.
  ends   = Dieser Zug endet hier. Bitte nicht einsteigen.
  and    = und
  departs = Abfahrt {time}
  arrives = Ankunft {time}

language fr
  title  = {train} à {station}, voie {platform}
  to     = Pour {stations}
  1st    = 1re classe
  2nd    = 2e classe
  bike   = Vélos
  board  = {offer}: {sectors:secteur|secteurs} {sectors} ({coaches:voiture|voitures} {coaches})
  none   = {offer}: aucune voiture ne convient
  beyond = Voiture {coach}: {doors:la porte|les portes} {doors} (depuis l'avant) {doors:est|sont} hors quai.
  closed = {coaches:Voiture|Voitures} {coaches}: ne pas monter.
  ends   = Terminus du train. Ne pas monter.
  and    = et
  departs = Départ {time}
  arrives = Arrivée {time}
  station Bern = Berne
  station Brig = Brigue
  station Thun = Thoune

language it
  title  = {train} a {station}, binario {platform}
  to     = Per {stations}
  1st    = 1a classe
  2nd    = 2a classe
  bike   = Biciclette
  board  = {offer}: {sectors:settore|settori} {sectors} ({coaches:carrozza|carrozze} {coaches})
  none   = {offer}: nessuna carrozza adatta
  beyond = Carrozza {coach}: {doors:la porta|le porte} {doors} (dalla testa) {doors:è|sono} fuori dal marciapiede.
  closed = {coaches:Carrozza|Carrozze} {coaches}: non salire.
  ends   = Il treno termina qui. Non salire.
  and    = e
  departs = Partenza {time}
  arrives = Arrivo {time}
  station Bern = Berna
  station Brig = Briga

language en
  title  = {train} at {station}, platform {platform}
  to     = To {stations}
  1st    = 1st class
  2nd    = 2nd class
  bike   = Bicycles
  board  = {offer}: {sectors:sector|sectors} {sectors} ({coaches:coach|coaches} {coaches})
  none   = {offer}: no suitable coach
  beyond = Coach {coach}: {doors:door|doors} {doors} (from the front) {doors:stops|stop} beyond the platform.
  closed = Do not board {coaches:coach|coaches} {coaches}.
  ends   = This train ends here. Do not board.
  and    = and
  departs = Departs {time}
  arrives = Arrives {time}
