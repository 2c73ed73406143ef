span { position: absolute; min-width: 2px }

.lane {
  position: relative;
  height: var(--lane);
  background: linear-gradient(var(--muted) 0 0) 0 3px / 100% 11px no-repeat;
}

.piece {
  top: 3px;
  height: 11px;
  border-radius: 3px;
  background: var(--coat);
  box-shadow: -1px 0 var(--background);
}

.thread { top: 7.5px; height: 2px; background: var(--coat); opacity: 0.55 }
.visit { top: 15px; height: 3px; border-radius: 2px; background: var(--water) }

.leap {
  top: 0;
  width: 7px;
  height: 7px;
  translate: -50%;
  border: 1px solid var(--background);
  border-radius: 50%;
  background: var(--destructive);
}

.lane.selected { background: color-mix(in srgb, var(--coat) 15%, transparent) }
.lane.blocked { opacity: 0.35 }

.ghost-bar {
  top: 1px;
  height: 15px;
  border: 2px solid var(--foreground);
  border-radius: 4px;
  background: color-mix(in srgb, var(--coat) 50%, transparent);
}

.blocked .ghost-bar { border-style: dotted; background: var(--destructive) }

.loose .piece { top: 1px; height: 8px; opacity: 0.6 }
.loose .thread { top: 4px }
.grip { top: 0; height: 10px; border-radius: 3px; cursor: grab; touch-action: none }
.grip:hover, .selected .grip { outline: 1.5px solid var(--foreground) }
.loose.selected .piece { opacity: 1 }
