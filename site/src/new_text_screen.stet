// Where a leader pastes a text.
import router
import ../../src/texts
import ./layout { Field, Shell }

view NewTextScreen() at "/text/new" in Shell {
  <title>"Add a text"</title>
  <h1>"Add a text"</h1>
  <form
    class="card"
    on.submit={
      await Server.texts.add(form)
      router.push("/text")
    }
  >
    <Field label="Title" name="title" required/>
    <div><label>"Latin" <textarea name="latin" lang="la" required></textarea></label></div>
    <Field label="First line's number" name="first_line" type="number" value="1" required/>
    <footer><button class="primary">"Start reading this text"</button></footer>
  </form>
}
