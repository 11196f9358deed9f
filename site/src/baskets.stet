// A basket stands beside each home whose washing isn't out yet, with the length that it needs.
import ./clothes
import ./forecast { Fate }
import ./place
import ./valley { Home, Load }

pub view Baskets(homes: List<Home>, fates: List<Fate>) {
  for home in homes {
    load = home.load else continue
    if fates.all(fate => fate.owner() != home.owner) { <Basket home={home} load={load}/> }
  }
}

view Basket(home: Home, load: Load) {
  <g class="basket" data-owner={home.owner.name} transform="translate({place.beside(home).pair()})">
    <g class="heap">
      <g transform="translate(0 -32) scale(0.85)"><clothes.Piece washing={load.washing} is_dry/></g>
    </g>
    <path class="wicker" d="M -27 -4 H 27 L 23 20 H -23 Z"/>
    <path class="rim" d="M -27 -4 H 27"/>
    <text y="10">"{load.length} m"</text>
  </g>
}
