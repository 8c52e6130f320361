// The drawing's symbols. All but a line are centered on the origin.
import ./names { Unit }

pub view Line(path: Str) {
  <path class="halo" d={path}/>
  <path class="line" d={path}/>
}

pub view ValveSymbol(is_upright: Bool = false) {
  <circle class="spot" r="14"/>
  <path class="valve" d={if is_upright { "M-7 -9H7L-7 9H7Z" } else { "M-9 -7V7L9 -7V7Z" }}/>
}

pub view MachineSymbol(unit: Unit) {
  match unit {
    :pump(_) => {
      <circle class="body" r="24"/>
      <path class="detail" d="M-13 -20L24 0L-13 20"/>
      <text class="tag" x="-4">{unit.tag()}</text>
    }
    :chiller(_) => {
      <rect class="body" x="-48" y="-23" width="96" height="46" rx="6"/>
      <g transform="translate(-24 0)"><Fan/></g>
      <text class="tag" x="19">{unit.tag()}</text>
    }
    :cooler(_, _) => {
      <rect class="body" x="-19" y="-30" width="38" height="60" rx="5"/>
      <g transform="translate(0 -11) scale(0.85)"><Fan/></g>
      <text class="tag" y="16">{unit.tag()}</text>
    }
  }
}

view Fan() {
  <g class="fan">
    <circle class="detail" r="15"/>
    for blade in 0..3 {
      <path
        class="blade"
        d="M0 0C-9 -7 -4 -14 5 -11C6 -6 3 -3 0 0Z"
        transform="rotate({blade * 120})"
      />
    }
  </g>
}

pub view Racks() {
  for rack in 0..5 {
    <g transform="translate({rack * 16 - 38} -12)">
      <rect class="rack" width="12" height="27" rx="1.5"/>
      <path class="lights" d="M3 6h6M3 11h6M3 16h6M3 21h2"/>
    </g>
  }
}
