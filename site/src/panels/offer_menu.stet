// The four calls, any of which can take the place of an earlier one.
import widgets/floating
import widgets/menus
import ../changing { Offer }
import ../rules/calls { Call }
import ./call_icon { CallIcon }

// It opens over the green, where a tap too many can't land on a call's button.
pub view OfferMenu(offer: Offer) {
  title = "Change call {offer.index + 1}"

  <menus.ContextMenu
    anchor={:element("#call-{offer.index}")}
    placement={floating.Placement { side: :top, align: :center }}
    popup_label={title}
    popup_class="offer"
    on.close={changing.close()}
  >
    <p aria-hidden="true">{title}</p>
    for call in Call.all {
      <menus.RadioItem
        checked={call == offer.present}
        autofocus={call == offer.present}
        on.click={changing.pick(call)}
      >
        <CallIcon call={call}/>
        {call.label}
      </menus.RadioItem>
    }
  </menus.ContextMenu>
}
