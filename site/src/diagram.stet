// A plan of the stage and the seating, in which each section is shaded and captioned.
import ../../share/board { Section }
import ../../share/staging { Spot }
import ./fan { Fan, Lettering, Wedge }
import ./tones { Tone }

pub data Shading { section: Section, tone: Tone = :plain, caption: Text, link: Href? = none }

pub view Diagram(
  label: Str,
  shadings: List<Shading>,
  signer_at: Spot? = none,
  is_enlarged: Bool = false,
) {
  live fan = Fan(shadings.map(shading => shading.section.details))

  <svg class="diagram" viewBox={@fan.view_box()} role="group" aria-label={label}>
    <path class="stage" d="M -160 0 H 160 L 176 92 Q 0 150 -176 92 Z"/>
    if signer_at is some(spot) {
      <Signer spot={spot}/>
    } else {
      <text class="stage-name" y="66">"STAGE"</text>
    }
    for shading in shadings key shading.section.id {
      <Seats
        shading={shading}
        wedge={@fan.wedge(shading.section.details)}
        is_enlarged={is_enlarged}
      />
    }
  </svg>
}

view Signer(spot: Spot) {
  <g class="signer" transform="translate({spot.across * 108} {54 + spot.forward * 28})">
    <title>"The signer is {spot.label.lower_ascii()}"</title>
    <ellipse class="light" rx="42" ry="24"/>
    <circle cy="-8" r="7"/>
    <path d="M -13 14 Q -13 1 0 1 Q 13 1 13 14 Z"/>
  </g>
}

view Seats(shading: Shading, wedge: Wedge, is_enlarged: Bool) {
  live center = wedge.center()
  live name = wedge.fit(shading.section.details.name, 22.0, is_enlarged: is_enlarged)
  live caption = wedge.fit(shading.caption, min(19.0, @name.size), is_enlarged: is_enlarged)

  // Without the group around it, this link would be HTML's and not SVG's.
  <g>
    <a
      class="seats tone-{shading.tone.name}"
      href={shading.link}
      role={if shading.link is none { "img" }}
      aria-label="{shading.section.details.name}: {shading.caption}"
    >
      <path class="floor" d={wedge.outline()}/>
      <path class="rows" d={wedge.rows()}/>
      <g transform="translate({@center.x} {@center.y}) rotate({wedge.tilt()})">
        <Label class="name" y="-3" lettering={@name}/>
        <Label class="caption" y="19" lettering={@caption}/>
      </g>
    </a>
  </g>
}

view Label(lettering: Lettering, ...text) {
  <text font-size={lettering.size} textLength={lettering.width} lengthAdjust="spacingAndGlyphs" ...>
    {lettering.text}
  </text>
}
