// A field for a topic, which offers those that are in use so that they're spelled alike.
import editing { Draft }
import text_search
import widgets/combobox { Combobox }
import ../../src/entries { Topic }
import ../../src/topics

pub view TopicField(edit topic: Draft<Topic>) {
  live in_use = Server.topics.list()
  live matches = (@in_use else []).filter(name => text_search.contains(name, @topic.text()))

  <div class="field">
    <label for="topic">"Topic"</label>
    <Combobox
      id="topic"
      form-part={edit @topic}
      text={@topic.text()}
      options={@matches}
      no_options=""
      placeholder="e.g. Fractions"
      on.input={editing.enter(edit @topic, value)}
      on.pick={editing.enter(edit @topic, value)}
    >
      view row(name) { {name} }
    </Combobox>
  </div>
}
