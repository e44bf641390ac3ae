.masthead { position: relative; overflow: hidden; padding: 2.4rem var(--gutter) 1.8rem; background: var(--night); color: #eef1fb }
.words { position: relative; display: grid; grid-template-columns: minmax(0, 1fr); gap: 1rem; max-width: 52rem; padding-inline: clamp(0.4rem, 2vw, 1.4rem) }
h1 { margin: 0; font-size: clamp(2rem, 5vw, 3.2rem); font-weight: 500; line-height: 1.05 }
.lead { max-width: 34rem; color: #c3cae3; font-size: 1.1rem }
.words p { margin: 0 }
.challenge { color: #c3cae3; font-size: 0.9rem }
.challenge b { color: #ffc875 }

.choice { max-width: 12rem; border: 1px solid #4a5378; background: var(--night); color: inherit }
.choice span { overflow: hidden; text-overflow: ellipsis; white-space: nowrap }
.choice:hover { border-color: #c3cae3 }
.choice[aria-pressed="true"] { background: #eef1fb; color: var(--night) }
