.card-tick { position: static; gap: 0; padding: 0.125rem 0 0.125rem 0.25rem }
.card-tick::after { content: ""; position: absolute; inset: 0; cursor: pointer }
.step-form { max-width: 34rem }
