.night-sky {
  --muted-foreground: #c9c8e6;
  --secondary: #ffffff24;
  --muted: #ffffff24;
  --card: #14163a;
  --border: #ffffff33;
  --accent: #ffffff33;
  position: relative;
  overflow: hidden;
  border-radius: 20px;
  color: #f4f3fb;
  background: linear-gradient(#14163a, #2b2c6b 65%, #6a4a78);
}

.stars, .skyline { position: absolute; inset-inline: 0; width: 100%; max-width: none }
.stars { top: 0; height: 300px; fill: #fff; opacity: 0.4 }
.skyline { bottom: 0; height: 72px; fill: var(--moonlight) }
.far { fill: #22204d }
.near { fill: #12122e }

.foreground {
  position: relative;
  display: grid;
  gap: 1.25rem;
  padding: clamp(1.1rem, 4vw, 2.5rem);
  padding-bottom: 5rem;
}

.foreground > :global(*) { margin-block: 0 }
