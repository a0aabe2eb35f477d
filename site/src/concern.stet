import icons { Icon }
import ../../share/warnings { Concern }

// The warning beside one wrong answer, if it has one.
pub view ConcernNote(concern: Concern?) {
  found = concern else return

  <p class="caution">
    <Icon name={icons.triangle_alert}/>
    match found {
      :gives_right_answer => "This method gives the right answer, so the question can't catch it."
      :same_as(
        names
      ) => "The question can't tell this from {names.map(name => "“{name}”").join(" or ")}."
    }
  </p>
}
