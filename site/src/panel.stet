import icons { Icon }

// A card with an emblem and a heading, which says where things stand and what can be done next.
pub view Panel(icon: icons.Drawing, heading: Str, is_urgent: Bool = false, children: view()) {
  <section class="card media panel" class.urgent={is_urgent}>
    <span class="emblem"><Icon name={icon}/></span>
    <div class="stack tight">
      <h2>{heading}</h2>
      children()
    </div>
  </section>
}
