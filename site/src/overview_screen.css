.excerpt { max-width: 17rem; overflow: hidden; text-overflow: ellipsis; white-space: nowrap }
.symbol { position: relative; font-size: 1.2rem }
