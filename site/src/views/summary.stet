// The shopping list in brief, which stays beside the other tabs so that each edit's effect shows.
import ../figures
import ./shopping_notes { NothingToBuy, Total, EmptyAssembliesWarning }

pub view Summary() {
  <div class="summary stack">
    <h2>"To buy for all orders"</h2>
    <EmptyAssembliesWarning/>
    if figures.lines.is_empty() {
      <NothingToBuy/>
    } else {
      <ul>
        for line in figures.lines { <li><span>"{line.name} "</span><b>{line.buy}</b></li> }
      </ul>
      <footer><Total/></footer>
    }
  </div>
}
