.side-view { --caption-height: 2.9rem; display: flex; flex-direction: column; gap: 0.2rem; padding: 0.4rem 0.5rem; border: 1px solid var(--rule); border-radius: 0.9rem; background: var(--sheet) }
.side-view header { display: grid; grid-template-columns: auto 1fr auto; align-items: center; min-height: 2.8rem; line-height: 1.3; text-align: center }
.caption { display: grid; place-items: center; min-height: var(--caption-height); padding: 0.2rem 0.5rem; text-align: center }
.side-view.broken { background: var(--pale-red); color: var(--dark-red) }

.tools { justify-content: center; margin-block-end: 0.2rem }

.layers { display: grid; gap: 0.2rem }
.layer { display: grid; grid-template-columns: 3.2rem 1fr 3.2rem; gap: 0.4rem; align-items: center; text-align: end }

.leaf { display: grid; grid-auto-flow: column; grid-auto-columns: minmax(0, 3.2rem); justify-content: center; border: 1px dashed #a89b80; border-radius: 1.5rem }
.leaf.known { border: 1px solid var(--edge); background: var(--paper) }

.candidate { position: relative; display: grid; place-items: center; min-height: 2rem; padding: 0; border-radius: 1.5rem; touch-action: manipulation }
.candidate:hover { background: #17353a1a }
.candidate > span { display: grid }
.candidate.struck > span { opacity: 0.65 }
.candidate.struck::after { content: ""; position: absolute; width: 2.1rem; border-top: 2px solid var(--dark-red); rotate: -40deg }

@media (width < 44rem), (pointer: coarse) {
  .layer { grid-template-columns: 3.2rem 1fr }
  .candidate, .tools button { min-width: 44px; min-height: 44px }
  .candidate > span, .candidate.struck::after { scale: 1.3 }
}
