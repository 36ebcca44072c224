html, body { margin: 0; height: 100%; overflow: hidden; background: #17485a; color: white; }
canvas { position: fixed; inset: 0; width: 100%; height: 100%; touch-action: none; }
#stage { position: fixed; inset: 1rem; pointer-events: none; }
