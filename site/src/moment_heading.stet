// A moment's number, its title, and who signs it in which scene.
import ../../share/staging { MomentDetails, Spot }

// The screen draws the title, since its level and its link vary. With `spot`, the line below that
// also says where the signer stands. Any children come last.
pub view MomentHeading(
  number: Int,
  details: MomentDetails,
  spot: Spot? = none,
  title: view(Str),
  children: view(),
) {
  <div class="moment-heading">
    <span class="moment-number">{number}</span>
    <hgroup>
      title(details.title)
      <p>{byline(details, spot)}</p>
      children()
    </hgroup>
  </div>
}

// As in "Act 1 · Ariel · Center stage".
fn byline(details: MomentDetails, spot: Spot?) -> Text {
  [details.byline(), Text(spot?.label else "")].filter(part => not part.is_empty()).join(" · ")
}
