.skin-0 { --skin: #f7d5b8 }
.skin-1 { --skin: #eebf98 }
.skin-2 { --skin: #d49f72 }
.skin-3 { --skin: #b07850 }
.hair-0 { --hair: #33221d }
.hair-1 { --hair: #6b3d1f }
.hair-2 { --hair: #b8481c }
.hair-3 { --hair: #c8962e }
.hair-4 { --hair: #4c2c2a }
.robe-0 { --robe: #a52a45 }
.robe-1 { --robe: #2d5c9c }
.robe-2 { --robe: #69409a }
.elder { --hair: #f6f3ee }
.baby, .beekeeper { --robe: #fffaf0 }

.head { transition: transform 0.8s }
.baby .head { transform: translateY(4px) scale(0.72) }
.child .head { transform: translateY(2px) scale(0.86) }

.ground { fill: #9fc2b8 }
.beekeeper .ground { fill: #e8930f }
.robe { fill: var(--robe) }
.ruff { fill: #fff; stroke: #fff; stroke-width: 3; stroke-dasharray: 0 3; stroke-linecap: round }
.skin { fill: var(--skin) }
.nose { stroke: #6b3d1f; stroke-width: 0.7 }
.hair { fill: var(--hair); transition: fill 2s }
.curl { fill: none; stroke: var(--hair); stroke-width: 1.8; stroke-linecap: round }
.cheek { fill: #e2574c; opacity: 0.35 }
.mouth { fill: none; stroke: #7a2a26; stroke-linecap: round }
.eye { fill: #20141a }
.veil { fill: #fff4; stroke: #fff; stroke-width: 0.7; stroke-dasharray: 1.2 1 }
.straw { fill: #fff3cf; stroke: #8a5a12; stroke-width: 0.7 }
.gold { fill: var(--honey); stroke: #6e4506; stroke-linejoin: round }
.ruby { fill: var(--wax) }
.wing { fill: #e9f6ffd0; stroke: #6f93ad; stroke-width: 0.4 }
.stripes { stroke: #20141a; stroke-width: 1.4 }

.miniature {
  flex: none;
  width: var(--miniature-size);
  height: var(--miniature-size);
  overflow: visible;
}
