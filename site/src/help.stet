// The rules, for a player who asks for them.
import icons { Icon }
import widgets/dialog
import ./bicycle { Bicycle }
import ./dial { turns_text }
import ./picker { most_listed }
import ./puzzle { top_speed }
import ./winding { least_by_finger }

pub view Help() {
  var is_open = false

  <button class="ghost" aria-label="How to play" on.click={@is_open = true}>
    <Icon name={icons.circle_question_mark}/>
    <span class="wide-only">"How to play"</span>
  </button>
  if @is_open {
    <dialog.Dialog class="help" aria-label="The rules" on.close={@is_open = false}>
      <Bicycle class="picture"/>
      <h2 tabindex="-1" autofocus>"How to play"</h2>
      <Rules/>
      <button class="primary" on.click={@is_open = false}>"Back to the bench"</button>
    </dialog.Dialog>
  }
}

view Rules() {
  <ol>
    <li>
      <b>"Measure. "</b>
      "Set the levers and turn the crank, by the button or by dragging it round. "
      "A finger or pen makes a run only if it lets go at {turns_text(least_by_finger)} of a turn or more, so use the button for small turns. "
      "The dials start each run at zero, and show only the nearest mark to where they stop. "
      "Each turns less than {top_speed} times as fast as the crank, in either direction."
    </li>
    <li>
      <b>"Deduce. "</b>
      "A small turn is hard to read, and a large one is ambiguous, so use both. On the chart, each run has a row of bars for the ratios that it allows, and gold is where they all agree."
    </li>
    <li>
      <b>"Build. "</b>
      "The bench is laid out like the inside of the case, and each lever picks one lane. A lane's ratio is its driver's teeth divided by its follower's. It's negative, or counterclockwise, unless there's an idler between them. Ratios multiply along the way. "
      "Undo takes back your last change of wheels, and then the one before. It's free, but it doesn't take back a run, a shortlist or a wrong try."
    </li>
    <li>
      <b>"Or use a shortlist. "</b>
      "Below the bench, you can open one for the chosen peg's lane. It counts the pairings of wheels that fit your readings, taking your other finished lanes as right, and lists them once there are {most_listed} or fewer. Pick one to fit the whole lane. "
      "A lane needs a run first, and a rear lane or final drive needs that run's front lane fitted too. Each lane's counts as one run against par, and then stays open for that box."
    </li>
    <li>
      <b>"Try the lock. "</b>
      "Any train opens it if both dials have the builder's ratio and direction, wherever the levers are. That earns a star. There's another for using no more runs and shortlists than par, and a third for being right the first time."
    </li>
  </ol>
}
