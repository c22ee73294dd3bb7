// Badges for how far a post or a request has got.
import ../../share/progress { Standing, Status }

pub view StatusBadge(status: Status, is_struck_out: Bool = false) {
  if is_struck_out and status is :picked_up {
    <StandingBadge standing={:struck_out}/>
    return
  }

  <span
    class="badge"
    class.success={status is :open | :picked_up}
    class.warning={status.needs_giver()}
    class.danger={status is :removed}
  >
    {status.label}
  </span>
}

pub view StandingBadge(standing: Standing) {
  <span class="badge" class.success={standing is :offered | :received}>{standing.label}</span>
}
