// Helpers that the tests of several modules share.
import ./grid { Grid }
import ./page { Page }
import ./problems { Problem }
import ./stream { Stream }

// Lays out a table that has this inside it.
pub fn lay_out(html: Str) -> (Grid, List<Problem>) {
  var found = List<Problem>()
  laid_out = Grid.of(Page.parse(Stream.read("<table>{html}</table>")).tables[0], edit found)
  (laid_out, found)
}
