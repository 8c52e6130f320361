<svg xmlns="http://www.w3.org/2000/svg" viewBox="0 0 32 32"><rect width="32" height="32" rx="7" fill="#0b1c30"/><path d="M0 16h32" stroke="#3db8f5" stroke-width="4"/><path d="M7 9v14L25 9v14z" fill="#ffc933"/></svg>
