// Shows how a translation fares in its source's checks.
import icons { Icon }
import ../rules/source { Source, length }
import ../store
import ./messages

pub view Problems(source: Source, text: Str) {
  for i, problem in source.problems(text, store.choice) key i {
    <p class="problem"><Icon name={icons.triangle_alert}/>{messages.describe(problem)}</p>
  }
}

pub view Length(source: Source, text: Str) {
  if source.limit is some(limit) {
    <span class="length" class.over={not source.fits(text)}>"{length(text)}/{limit}"</span>
  }
}
