// The pieces that show a job in the same way on every screen.
import icons { Icon }
import widgets/relative_time { RelativeTime }
import ../../share/job { Heading, Stage }
import ../../share/profile { Trade }

pub view TradeIcon(trade: Trade) {
  <span class="trade-icon">
    match trade {
      :general => <Icon name={icons.wrench}/>
      :plumbing => <Icon name={icons.shower_head}/>
      :electrical => <Icon name={icons.plug_zap}/>
      :tiling => <Icon name={icons.layout_grid}/>
      :carpentry => <Icon name={icons.hammer}/>
      :painting => <Icon name={icons.paint_roller}/>
      :roofing => <Icon name={icons.house}/>
      :heating => <Icon name={icons.heater}/>
      :outdoors => <Icon name={icons.fence}/>
    }
  </span>
}

table how_it_began(stage: Stage) -> Str {
  :draft    => "Started"
  :open     => "Posted"
  :accepted => "Awarded"
  :closed   => "Closed"
}

view Byline(heading: Heading, stage: Stage, since: Moment) {
  "{heading.trade.label} · {heading.area} · {how_it_began(stage)} "
  <RelativeTime at={since} is_past={true}/>
}

// The top of a job's screen. `children` are its buttons.
pub view JobHeader(heading: Heading, stage: Stage, since: Moment, children: view()) {
  <title>{heading.title}</title>
  <header class="job-header">
    <TradeIcon trade={heading.trade}/>
    <hgroup>
      <h1>{heading.title}</h1>
      <p><Byline heading={heading} stage={stage} since={since}/></p>
    </hgroup>
    <div class="row">children()</div>
  </header>
}

// One job in a `ul.panel`. `children` say where it stands.
pub view JobRow(
  heading: Heading,
  stage: Stage,
  since: Moment,
  active_at: Moment?,
  preview: Str = "",
  children: view(),
  ...a,
) {
  <li>
    <TradeIcon trade={heading.trade}/>
    <div class="job-name">
      <a ...>{heading.title}</a>
      if not preview.is_empty() { <span class="preview">{preview}</span> }
      <small><Byline heading={heading} stage={stage} since={since}/></small>
      if active_at is some(at) {
        <small class="activity">"Active " <RelativeTime at={at} is_past={true}/></small>
      }
    </div>
    <div class="standing">children()</div>
  </li>
}
