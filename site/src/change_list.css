.change { display: grid; gap: 0.4rem; --wording-size: 1.05rem }
p { margin: 0 }
strong { font-size: 0.875rem }
