.result { display: grid; gap: 0.6rem; padding-block: 0.8rem; }
.verdict { --rosette-size: 3.2rem; display: flex; align-items: center; gap: 0.9rem; }
h3 { margin: 0; font-size: 1.35rem; }

fieldset { margin: 0; padding: 0; border: 0; }

.choices { display: flex; flex-wrap: wrap; gap: 0.4rem; }
.choices button { flex: 1; height: 2.5rem; padding-inline: 0.5rem; white-space: nowrap; transition: opacity 0.3s; }
