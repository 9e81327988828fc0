// The bill that's flown in for each nap. When the cat is upstage it rises from the footlights
// instead, so that it doesn't hide the high hoops just as the motes get there.
import ./game
import ./lettering { Lettering }

pub view Announcement() {
  if game.bill is some(bill) {
    <div class="announcement" class.footlights={bill.is_upstage} key={bill.number}>
      <p class="ribbon">"★ Madame Marmalade in Nap No. {bill.number} ★"</p>
      <h2><Lettering text={bill.headline}/></h2>
      <p class="ribbon puff">{bill.puff}</p>
    </div>
  }
}
