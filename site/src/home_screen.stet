// The first screen.
import ../../src/reader
import ./layout { Shell }

view HomeScreen() at "/" in Shell {
  live found = await Server.reader.whole_text()

  <h1>{@found?.title else "My lines"}</h1>
}
