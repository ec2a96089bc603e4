body { margin: 0; font: 16px/1.5 system-ui, sans-serif; color: white; background: black; }
canvas { display: block; width: 100%; aspect-ratio: 4 / 3; touch-action: none; }
