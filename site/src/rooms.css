svg { display: block; width: 100%; height: auto; overflow: visible }

.roof { transform-origin: 330px 150px; transition: transform 0.7s ease-out 0.4s }
.roof.lifted { transform: translateY(-50px) rotate(2.5deg) }
