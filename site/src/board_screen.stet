// The first screen, with everything that's up for asking.
import ../../src/board
import ./layout { Shell }

view BoardScreen() at "/" in Shell {
  live cards = await Server.board.list()

  <h1>"Looking for a good home"</h1>
  <ul class="list">
    for card in @cards { <li>{card.item.title}</li> }
  </ul>
}
