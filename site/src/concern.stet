import icons { Icon }
import ../../share/warnings { Concern }

// The warning beside one answer, if it has one.
pub view ConcernNote(concern: Concern?) {
  found = concern else return

  <p class="caution">
    <Icon name={icons.triangle_alert}/>
    match found {
      :gives_right_answer => "This method gives the right answer, so the question can't catch it."
      :same_as(names) => "The question can't tell this from {quoted(names, " or ")}."
      :given_by(
        names
      ) => "This is given by {quoted(names, " and ")}, which the question can't catch if it's right."
    }
  </p>
}

fn quoted(names: [Text], separator: Str) -> Text { names.map(name => "“{name}”").join(separator) }
