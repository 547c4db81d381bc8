// Asks whether another map may replace someone's own.
import widgets/dialog { AlertDialog }
import ../studio

pub view OfferDialog() {
  if studio.offered is some(offer) {
    <AlertDialog aria-labelledby="offer" on.close={studio.decline_offer()}>
      <h2 id="offer">{offer.question}</h2>
      <p>
        "It will take the place of the one that’s saved in this browser. "
        "To keep both, copy a link to yours first."
      </p>
      <footer>
        <button on.click={studio.decline_offer()}>"Keep mine"</button>
        <button class="primary" on.click={studio.accept_offer()}>"Open it"</button>
      </footer>
    </AlertDialog>
  }
}
