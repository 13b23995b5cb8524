<svg xmlns="http://www.w3.org/2000/svg" viewBox="-17 -28 34 34"><path d="M-11 0 L-15 -17 L-7 -10 L0 -21 L7 -10 L15 -17 L11 0 Z" fill="#ffc53d" stroke="#6e4506" stroke-linejoin="round"/><circle cy="-6" r="2.4" fill="#a3222f"/></svg>
