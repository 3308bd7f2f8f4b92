figure { margin: 0; background: var(--spruce); color: #f3efe2 }

.scene {
  position: relative;
  height: clamp(12rem, 24vw, 18rem);
  overflow: hidden;
  background: linear-gradient(light-dark(#9fd0ee, #1d3350), light-dark(#fdf0d2, #6d5d5c) 80%);
}
.layer { position: absolute; inset: 0; width: 100%; height: 100% }

.sun { position: absolute; top: 12%; left: 7%; width: 2.6rem; height: 2.6rem; border-radius: 50%; background: #fff4c9; box-shadow: 0 0 2.5rem 1rem #ffe9a499 }
.far { fill: light-dark(#a7bfd3, #44546e) }
.snow { fill: light-dark(#f7fbff, #9eabc2) }
.near { fill: light-dark(#93b5a4, #35504c) }

.storm {
  position: absolute;
  inset-block: 0;
  right: 0;
  background:
    repeating-linear-gradient(105deg, #fff0 0 13px, #ffffff24 13px 14px),
    linear-gradient(#3c4060e6, #5b6184aa);
  mask-image: linear-gradient(to right, #0000, #000 min(25%, 4rem));
}
.storm svg { position: absolute; top: 5%; right: 6%; width: min(70%, 7.5rem) }
.cloud { fill: #262940 }
.bolt { fill: #ffd54d }

.hill { fill: #24553f }
.hill.beyond { fill: #343a4c }
.tread, .cut { fill: none; stroke-linecap: round; vector-effect: non-scaling-stroke }
.tread { stroke: var(--surface); stroke-width: 7 }
.cut { stroke: #f3efe2; stroke-width: 2.5; stroke-dasharray: 2 7 }

.mark { position: absolute; display: flex; justify-content: center; translate: -50% -50% }
.mark.main { z-index: 1 }
.name { position: absolute; top: calc(100% + .4rem); width: max-content; max-width: 6.25rem; max-height: 2.65em; overflow: hidden; font-size: .8rem; font-weight: 600; line-height: 1.2; text-align: center; background: var(--spruce); border-radius: 6px; padding: .1rem .35rem }
.flag {
  position: absolute;
  bottom: calc(100% + .6rem);
  display: flex;
  align-items: center;
  gap: .25rem;
  padding: .15rem .5rem;
  border-radius: 6px;
  background: var(--turn);
  color: #2b1d02;
  font-size: .8rem;
  font-weight: 700;
  white-space: nowrap;
}
.flag::after { content: ""; position: absolute; top: 100%; left: calc(50% - 6px); border: 6px solid #0000; border-top-color: var(--turn) }

.group { position: absolute; z-index: 2; translate: -50% calc(-100% - .95rem) }
.group span { display: grid; place-items: center; width: 2.2rem; height: 2.2rem; border: 2px solid #fff; border-radius: 50%; background: #1763b8; color: #fff; font-size: 1.15rem }
.group::after { content: ""; position: absolute; top: calc(100% - 2px); left: calc(50% - 7px); border: 7px solid #0000; border-top-color: #fff }
.homeward { scale: -1 1 }

@media (prefers-reduced-motion: no-preference) {
  .group, .storm { transition: left .6s, top .6s }
}

figcaption { display: flex; flex-wrap: wrap; gap: .25rem 1.1rem; margin: 0; padding: .65rem clamp(1.1rem, 3vw, 2rem); color: inherit; font-size: .8rem }
figcaption span { display: flex; align-items: center; gap: .4rem }
.dashes { width: 1.25rem; border-top: 3px dotted }

@media (max-width: 62rem) {
  .mark:not(.main) .name { display: none }
  .name { max-width: 4rem; font-size: .7rem }
}
