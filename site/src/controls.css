.controls { display: flex; flex-wrap: wrap; align-items: center; gap: 8px }
.controls .play { min-width: 112px; font-weight: 600 }
.controls input { flex: 1 1 120px; width: auto; min-width: 0 }
.controls select { width: auto }

.commentary { display: flex; gap: 10px; padding: 6px 12px; background: #2f4526; color: #f8f0d8 }
.commentary em { margin-left: auto; font-style: normal; font-weight: 700; white-space: nowrap }
.commentary strong { color: #f3cf6b; white-space: nowrap }

/* There's room for two lines, so that the page doesn't jump as the words change. */
@media (max-width: 860px) {
  .commentary { align-items: center; min-height: 46px; padding-block: 2px; font-size: .8rem; line-height: 1.25 }
  .commentary em { display: none }
  .controls { gap: 6px }
  .controls .play { flex: 1; min-width: 96px }
  .controls input { flex-basis: 200px }
}
