// A dark panel with stars, and the mine's benches on the skyline.

pub view NightSky(children: view(), ...div) {
  <div class="night-sky dark" ...>
    <svg
      class="stars"
      viewBox="0 0 1000 300"
      preserveAspectRatio="xMaxYMin slice"
      aria-hidden="true"
    >
      for i in 0..46 {
        <circle
          cx="{(i * i * 71 + i * 337) % 1000}"
          cy="{(i * i * 29 + i * 83) % 300}"
          r="{0.5 + F64(i % 3) * 0.3}"
        />
      }
    </svg>
    <svg
      class="skyline"
      viewBox="0 0 1000 70"
      preserveAspectRatio="xMaxYMax slice"
      aria-hidden="true"
    >
      <path
        class="far"
        d="M0 48Q120 22 260 42T520 46H590L606 34H650L666 22H720L734 10H850L866 22H905L920 34H960L976 46H1000V70H0Z"
      />
      <path class="near" d="M0 58Q200 44 420 58T800 60T1000 54V70H0Z"/>
      for x in [640, 706, 760, 822, 890] { <circle cx="{x}" cy="{26 + x % 19}" r="1.6"/> }
    </svg>
    <div class="foreground">children()</div>
  </div>
}
