.scene { display: block; width: 100%; height: auto; user-select: none; -webkit-tap-highlight-color: transparent; }

.in-spring {
  --sky-top: #9fd3ec; --sky-low: #f4f5df; --distance: #8fbb98; --sun: 310px 84px;
  --grass: #8dbd5e; --long-grass: #4a853c; --leaves: #5c9c4c; --ripeness: 0.6; --track-opacity: 0.8;
}

.in-summer {
  --sky-top: #62b4ea; --sky-low: #d9f0f4; --distance: #6aa578; --sun: 490px 54px;
  --grass: #7fb048; --long-grass: #3d7832; --leaves: #437f3a;
}

.in-fall {
  --sky-top: #f0b987; --sky-low: #fdeec8; --distance: #bd9668; --sun: 640px 104px;
  --grass: #cdbb68; --long-grass: #8f7c2e; --leaves: #5f7d38; --track-opacity: 1;
}

.running { --bee-lap: 0.95s; }

.sprouting { animation: sprout 0.3s cubic-bezier(0.3, 1.6, 0.6, 1); }
@keyframes sprout { from { transform: translateY(12px) scale(0.4); } }

.preview { opacity: 0.6; }
.lifted { opacity: 0.3; }
.stone-ring { fill: rgb(110 85 50 / 0.45); stroke: #e9e6da; stroke-width: 6; stroke-linecap: round; stroke-dasharray: 1 7.6; }

/* On a phone, the columns' letters hang below the picture. */
@media (max-width: 40rem) {
  .scene { margin-bottom: 4%; overflow: visible; }
}
